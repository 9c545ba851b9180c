<!doctype html>
<html lang="en" class="dark">
<head>
  <meta charset="utf-8">
  <meta name="viewport" content="width=device-width, initial-scale=1">
  <meta name="description" content="Will the van’s tanks and battery last through today’s dogs?">
  <title>Grooming Van Water Budget</title>
  %SCRIPTS%
  %STYLES%
</head>
<body></body>
</html>
