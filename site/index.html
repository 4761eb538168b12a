<!doctype html>
<html lang="en">
<head>
  <meta charset="utf-8">
  <meta name="viewport" content="width=device-width, initial-scale=1">
  <title>Magma in a Gelatin Block</title>
  <meta name="description" content="Inject red syrup under a block of gelatin, and squeeze it to steer the rising cracks.">
  <meta name="theme-color" content="#190f18">
  <link rel="icon" href="/icon.svg">
  %SCRIPTS%
  %STYLES%
</head>
<body></body>
</html>
