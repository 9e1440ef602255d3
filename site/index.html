<!doctype html>
<html lang="en">
<head>
  <meta charset="utf-8">
  <meta name="viewport" content="width=device-width, initial-scale=1">
  <title>Pruning a Pear Tree Fugue</title>
  <meta name="description" content="Train a pear tree along wires, and hear sap play its branches.">
  <link rel="icon" href="pear.svg">
  %SCRIPTS%
  %STYLES%
</head>
<body></body>
</html>
