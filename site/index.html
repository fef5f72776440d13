<!doctype html>
<html lang="en">
<head>
  <meta charset="utf-8">
  <meta name="viewport" content="width=device-width, initial-scale=1">
  <title>On Hold With a Cord</title>
  <meta name="description" content="Stretch and twirl a coiled telephone cord until it kinks and braids, then dangle the receiver to unwind it.">
  <link rel="icon" href="/icon.svg">
  %SCRIPTS%
  %STYLES%
</head>
<body></body>
</html>
