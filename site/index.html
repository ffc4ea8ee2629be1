<!doctype html>
<html lang="en">
<head>
  <meta charset="utf-8">
  <meta name="viewport" content="width=device-width, initial-scale=1">
  <title>Year of Days Off</title>
  <meta name="description" content="Paint your leave on a year calendar, and find the longest breaks for the fewest days.">
  %SCRIPTS%
  %STYLES%
</head>
<body></body>
</html>
