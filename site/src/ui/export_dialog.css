.range { font-family: monospace }

ul, ol { margin: 0; padding-inline-start: 1.25rem }
.steps li + li { margin-top: 0.25rem }

[role="status"] { overflow-wrap: anywhere }
[role="status"]:empty { position: absolute }
