.choices { display: grid; }
.choices :global(button) { justify-content: start; }
