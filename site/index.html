<!doctype html>
<html lang="en">
<head>
  <meta charset="utf-8">
  <meta name="viewport" content="width=device-width, initial-scale=1">
  <title>Firing the Gas Kiln</title>
  <meta name="description" content="Rehearse a gas kiln firing: work the burners and damper, read the cones, and unload the result.">
  %SCRIPTS%
  %STYLES%
</head>
<body></body>
</html>
