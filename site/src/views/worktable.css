.worktable { position: relative; overflow: hidden; }
.worktable > svg { width: 100%; height: 100%; }
