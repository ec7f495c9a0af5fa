<!doctype html>
<html lang="en">
<head>
  <meta charset="utf-8">
  <meta name="viewport" content="width=device-width, initial-scale=1">
  <title>Sailing Log to Targets</title>
  <meta name="description" content="Turns a racing yacht's instrument log into a polar, with the evidence behind each cell.">
  %SCRIPTS%
  %STYLES%
</head>
<body></body>
</html>
