/* A finger can drag only the knob. The slider itself still hears a mouse or a tap on its track. */
input::-webkit-slider-container { pointer-events: none; }
input::-webkit-slider-thumb { pointer-events: auto; }
