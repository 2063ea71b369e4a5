.chinks { fill: #b38a58; }
.log { fill: #dcb783; }
.log.pale { fill: #e2c090; }
.grain { fill: none; stroke: #c9a06b; stroke-width: 0.35; }
.knot { fill: #c39862; }

.frame, .beam { fill: #24485c; }
.bars { stroke: #24485c; stroke-width: 1.3; }
.sky { fill: #c4e3ee; }
.sun { fill: #fff3c4; }
.far-peaks { fill: #7f9db3; }
.snow { fill: #fff; }
.fjord { fill: #5b9ab8; }
.near-peaks { fill: #4f7d5c; }

.night .sky { fill: #1c2a5e; }
.night .far-peaks { fill: #4a5a8a; }
.night .fjord { fill: #2b4278; }
.night .near-peaks { fill: #1b2c3a; }

.vine { fill: none; stroke: #e8b84a; stroke-width: 0.7; stroke-linecap: round; }
.leaf { fill: #f3e7cd; }
.rose { fill: #d2483f; }

.floor { fill: #a06e3f; }
.seam { fill: none; stroke: #6f4826; stroke-width: 0.35; }
.skirting { fill: #7b512b; }
.staves { fill: #8a5a31; }
.hoop { stroke: #3b3632; stroke-width: 1.6; }
