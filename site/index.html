<!doctype html>
<html lang="en">
<head>
  <meta charset="utf-8">
  <meta name="viewport" content="width=device-width, initial-scale=1">
  <title>Can my roof join?</title>
  <meta name="description" content="A joining guide for a community wireless network: which relay, how tall a mast, and where to aim.">
  %SCRIPTS%
  %STYLES%
</head>
<body></body>
</html>
