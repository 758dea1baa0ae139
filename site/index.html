<!doctype html>
<html lang="en" class="dark">
<head>
  <meta charset="utf-8">
  <meta name="viewport" content="width=device-width, initial-scale=1">
  <title>Two Faces of the Mountain</title>
  <meta name="description" content="A cooperative height puzzle for two people, each on their own device.">
  <meta name="theme-color" content="#0e1729">
  <link rel="icon" href="icon.svg">
  %SCRIPTS%
  %STYLES%
</head>
<body></body>
</html>
