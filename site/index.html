<!doctype html>
<html lang="en">
<head>
  <meta charset="utf-8">
  <meta name="viewport" content="width=device-width, initial-scale=1">
  <title>Old Tomb Plan Matched</title>
  <meta name="description" content="Match the rooms in an early excavator’s notes to a modern scan, by their doorways and proportions.">
  <link rel="icon" href="/icon.svg">
  %SCRIPTS%
  %STYLES%
</head>
<body></body>
</html>
