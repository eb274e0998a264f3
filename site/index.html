<!doctype html>
<html lang="en">
<head>
  <meta charset="utf-8">
  <meta name="viewport" content="width=device-width, initial-scale=1">
  <title>In the Event of Ocean</title>
  <meta name="description" content="Type a message, and it becomes monkey bars between two continents.">
  %SCRIPTS%
  %STYLES%
</head>
<body></body>
</html>
