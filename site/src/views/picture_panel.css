.picture { pointer-events: none; }
.picture img { display: block; width: 100%; height: 100%; }
