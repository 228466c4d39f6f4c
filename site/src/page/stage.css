.sight {
  position: fixed; width: 20px; height: 20px; translate: -50% -50%; pointer-events: none;
  border: 2px solid white; border-radius: 50%; box-shadow: 0 0 3px black;
}
.sight small { position: absolute; top: 2.5rem; left: 50%; translate: -50%; white-space: nowrap; color: white; }
