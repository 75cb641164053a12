<!doctype html>
<html lang="en">
<head>
  <meta charset="utf-8">
  <meta name="viewport" content="width=device-width, initial-scale=1">
  <title>The Last Spare Parts Order</title>
  <meta name="description" content="A what-if model for sizing the final order of a discontinued boiler control board.">
  %SCRIPTS%
  %STYLES%
</head>
<body></body>
</html>
