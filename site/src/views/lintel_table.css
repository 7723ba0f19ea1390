p { margin: 0; }
input:not([type="checkbox"]) { min-width: 0; width: 100%; }
form button { align-self: end; }
form {
  display: grid;
  grid-template-columns: repeat(auto-fit, minmax(7rem, 1fr));
  gap: 0.75rem;
  align-items: end;
  max-width: none;
}
