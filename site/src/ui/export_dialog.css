.range { font-family: monospace }

.repeats { display: flex; flex-direction: column; align-items: start; gap: 0.5rem }
.repeats span { display: inline-block }
.repeats button { height: auto; white-space: normal }

ul, ol { margin: 0; padding-inline-start: 1.25rem }
.steps li + li { margin-top: 0.25rem }

[role="status"] { overflow-wrap: anywhere }
[role="status"]:empty { position: absolute }
