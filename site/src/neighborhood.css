.badges { position: absolute; bottom: 100%; left: 50%; translate: -50% -1px; display: flex; gap: 2px; font-size: 0.9rem }
