<!doctype html>
<html lang="en">
<head>
  <meta charset="utf-8">
  <meta name="viewport" content="width=device-width, initial-scale=1">
  <meta name="description" content="Find out how much of a donation of medical supplies could be used before it expires.">
  <title>Emergency Supply Donation Offer</title>
  %SCRIPTS%
  %STYLES%
</head>
<body></body>
</html>
