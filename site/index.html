<!doctype html>
<html lang="en">
<head>
  <meta charset="utf-8">
  <meta name="viewport" content="width=device-width, initial-scale=1">
  <meta name="description" content="Check that a catering menu can be heated and served on time in the venue's own kitchen.">
  <title>Kitchen Check</title>
  %SCRIPTS%
  %STYLES%
</head>
<body></body>
</html>
