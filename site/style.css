@import "stet/look";

@palette { color: #d95c00; gray: warm }

:root {
  color-scheme: light;
  --radius: 12px;
}

main {
  position: fixed;
  inset: 0;
  overflow: hidden;
}

#stage {
  position: absolute;
  inset: 0;
  width: 100%;
  height: 100%;
  touch-action: none;
  user-select: none;
  -webkit-user-select: none;
  -webkit-tap-highlight-color: transparent;
}

.start, .control { position: absolute; left: 2rem; bottom: 2rem }
