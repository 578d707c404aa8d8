<!doctype html>
<html lang="en">
<head>
  <meta charset="utf-8">
  <meta name="viewport" content="width=device-width, initial-scale=1">
  <title>Four Corners on the Shore</title>
  <meta name="description" content="Slide, turn and resize a square of eels until all four rest on the shore of an undersea brine lake.">
  <meta name="theme-color" content="#06101c">
  <link rel="icon" href="/icon.svg">
  %SCRIPTS%
  %STYLES%
</head>
<body></body>
</html>
