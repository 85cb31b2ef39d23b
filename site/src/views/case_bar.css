.row { --gap: 0.5rem }
.on-bar { border-color: transparent; background: #ffffff1f; color: #fff; box-shadow: none }
.on-bar:hover:enabled { background: #ffffff38 }
.on-bar:focus-visible { outline-color: #fff }
