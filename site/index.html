<!doctype html>
<html lang="en">
<head>
  <meta charset="utf-8">
  <meta name="viewport" content="width=device-width, initial-scale=1">
  <meta name="description" content="Plan a caroling route and its understudies, so that the harmony survives as each singer goes home. Then hear it sung.">
  <meta name="theme-color" content="#0b1026">
  <link rel="icon" href="/icon.svg">
  <title>The Dwindling Carolers</title>
  %SCRIPTS%
  %STYLES%
</head>
<body></body>
</html>
