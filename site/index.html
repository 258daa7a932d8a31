<!doctype html>
<html lang="en">
<head>
  <meta charset="utf-8">
  <meta name="viewport" content="width=device-width, initial-scale=1">
  <meta name="description" content="Sorts every mile of a fleet car's month into carrying, fetching, cruising or unexplained.">
  <link rel="icon" href="/icon.svg">
  <title>Empty Miles Strip</title>
  %SCRIPTS%
  %STYLES%
</head>
<body></body>
</html>
