import icons { Icon }
import ./views/targets { TargetsStage }

view Page() {
  <header class="masthead">
    <div class="title">
      <Icon name={icons.sailboat}/>
      <h1>"Sailing Log to Targets"</h1>
      <p>"From days of noisy instruments to a polar that you can check"</p>
    </div>
  </header>
  <main><TargetsStage/></main>
}
