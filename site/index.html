<!doctype html>
<html lang="en">
<head>
  <meta charset="utf-8">
  <meta name="viewport" content="width=device-width, initial-scale=1">
  <title>Yaks on the Footbridge</title>
  <meta name="description" content="Bounce a hanging footbridge while a string of yaks pick their footing, brace their legs and wait for you to stop.">
  %SCRIPTS%
  %STYLES%
</head>
<body></body>
</html>
