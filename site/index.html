<!doctype html>
<html lang="en">
<head>
  <meta charset="utf-8">
  <meta name="viewport" content="width=device-width, initial-scale=1">
  <meta name="description" content="A sequencer drawn as a transit map. Hide your giggles under the noises of the house, and be carried all the way to bed.">
  <meta name="theme-color" content="#0b1029">
  <link rel="icon" href="/icon.svg">
  <title>Night Service to Bed</title>
  %SCRIPTS%
  %STYLES%
</head>
<body></body>
</html>
