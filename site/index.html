<!doctype html>
<html lang="en" class="dark">
<head>
  <meta charset="utf-8">
  <meta name="viewport" content="width=device-width, initial-scale=1">
  <title>Two Faces of the Mountain</title>
  <meta name="description" content="A cooperative height puzzle for two people, each on their own device.">
  %SCRIPTS%
  %STYLES%
</head>
<body></body>
</html>
