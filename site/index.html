<!doctype html>
<html lang="en">
<head>
  <meta charset="utf-8">
  <meta name="viewport" content="width=device-width, initial-scale=1">
  <title>Church Speaker Delay Planner</title>
  <meta name="description" content="Place and aim the loudspeakers in a church hall, and get the delay and level that each needs for every service.">
  %SCRIPTS%
  %STYLES%
</head>
<body></body>
</html>
