.kiln { display: grid; gap: 0.75rem }
.picture { position: relative }
.dial { position: absolute; inset: 0 auto auto 0 }
