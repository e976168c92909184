@import "stet/look";
@palette { color: #4fc3d9 }

html, body { height: 100%; overflow: hidden; background: #02040c; }

.sea { position: fixed; inset: 0; width: 100%; height: 100%; touch-action: none; }
.alert { position: fixed; top: 40%; left: 50%; translate: -50%; }
