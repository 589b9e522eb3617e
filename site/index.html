<!doctype html>
<html lang="en">
<head>
  <meta charset="utf-8">
  <meta name="viewport" content="width=device-width, initial-scale=1">
  <title>Orders Under the Limit</title>
  <meta name="description" content="Finds runs of small orders that together pass an approval limit, in an invented German town or in your own.">
  %SCRIPTS%
  %STYLES%
</head>
<body></body>
</html>
