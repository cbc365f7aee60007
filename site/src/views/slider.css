input[type="range"] { width: 100%; margin: 0; --primary: var(--suit, #7fb2ff); --ring: var(--primary) }

/* A touch that sets off sideways is a drag, and never goes on to scroll the page. */
input[type="range"] { touch-action: pan-y pinch-zoom }
