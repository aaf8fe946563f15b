.tray {
  margin: 0.25rem 0;
  padding: 0.45rem;
  background: #4a4540;
  border: 3px solid #6d665e;
  border-radius: 0.6rem;
}

svg { display: block; width: 100%; height: auto; max-height: 8rem }

figcaption, small {
  margin: 0.25rem 0 0;
  color: #f1e8d8;
  font-size: 0.8rem;
  text-align: center;
}

.shared { display: grid; gap: 0.35rem }
.shared figure { margin: 0 }
.shared svg { max-height: none }
.shared :is(figcaption, small) { display: block; margin: 0 0.1rem; text-align: start; overflow-wrap: anywhere }

.crust { fill: #a5560f }
.crumb { fill: #dc9433 }
.head { fill: #f2bd62 }

@media (prefers-reduced-motion: no-preference) {
  circle { transform-box: fill-box; transform-origin: center; animation: rise 0.35s ease-out }
}

@media print { .tray { display: none } }

@keyframes rise { from { scale: 0.3 } }
