<!doctype html>
<html lang="en">
<head>
  <meta charset="utf-8">
  <meta name="viewport" content="width=device-width, initial-scale=1">
  <meta name="description" content="Sew an elevator through an apartment block printed on cloth, and pleat distant neighbors into each other's rooms.">
  <title>The Elevator Is a Needle</title>
  %SCRIPTS%
  %STYLES%
</head>
<body></body>
</html>
