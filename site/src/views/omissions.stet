// Warnings of what the table and the files are made without.
import icons { Icon }
import ../state/pipeline

pub view Omissions() {
  homeless = pipeline.old_fates.count(it => it == :has_no_cell)
  outranked = pipeline.old_fates.count(it => it == :is_outranked)

  if homeless == 1 {
    <Omission>
      "1 old target has no cell, and is left out of the table and the files. Rows and columns, under Targets, can bring it in."
    </Omission>
  } else if homeless > 1 {
    <Omission>
      "{homeless.with_commas()} old targets have no cell, and are left out of the table and the files. Rows and columns, under Targets, can bring them in."
    </Omission>
  }
  if outranked > 0 {
    <Omission>
      "{outranked.with_noun("old target is", "old targets are")} left out of the table and the files, because the old polar gives another speed first for the same wind and angle."
    </Omission>
  }
}

view Omission(children: view()) {
  <div class="question open holdup omission" role="status">
    <Icon name={icons.triangle_alert}/><p>children()</p>
  </div>
}
