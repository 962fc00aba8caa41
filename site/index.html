<!doctype html>
<html lang="en">
<head>
  <meta charset="utf-8">
  <meta name="viewport" content="width=device-width, initial-scale=1">
  <title>Your Feet Already Know</title>
  <meta name="description" content="A five-minute square dance for four fingers, with a twist at the end.">
  %SCRIPTS%
  %STYLES%
</head>
<body></body>
</html>
