<!doctype html>
<html lang="en-GB">
<head>
  <meta charset="utf-8">
  <meta name="viewport" content="width=device-width, initial-scale=1">
  <meta name="description" content="A companion for phone calls to a benefits office.">
  <link rel="icon" href="./icon.svg">
  <title>Hold the Line</title>
  %SCRIPTS%
  %STYLES%
</head>
<body></body>
</html>
