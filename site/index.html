<!doctype html>
<html lang="en">
<head>
  <meta charset="utf-8">
  <meta name="viewport" content="width=device-width, initial-scale=1">
  <meta name="description" content="Make an animated mosaic poster that weaves your phrase into a grass bridge.">
  <link rel="icon" href="/icon.svg">
  <title>Words Across the Gorge</title>
  %SCRIPTS%
  %STYLES%
</head>
<body></body>
</html>
