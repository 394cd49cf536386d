<!doctype html>
<html lang="en">
<head>
  <meta charset="utf-8">
  <meta name="viewport" content="width=device-width, initial-scale=1">
  <meta name="description" content="Totals the heat that cables bring to a dilution refrigerator's plates, and finds how many more lines it can bear.">
  <title>Heat Down the Wires</title>
  %SCRIPTS%
  %STYLES%
</head>
<body></body>
</html>
