@import "stet/look";

@palette { color: #1f5fae; gray: warm }

/* The drawing's colours. Each kind of timber keeps its own on the wall, the plates and the list. */
:root {
  --radius: 6px;
  --paper: light-dark(#fcfaf4, #1b2026);
  --ink: light-dark(#37332c, #dcd8cf);
  --chalk: light-dark(#1f6fd6, #6cb0ff);
  --glass: light-dark(#dcecf5, #243646);
  --flag: light-dark(#c0241c, #ff8a80);
  --flag-wash: light-dark(#fde4e1, #4a2220);
  --grain: #7a5a2e;
  --pine: #f1dcab;
  --plate: #dcb873;
  --framing: #e9a055;
  --beam: #a3531f;
  --corner: #9dbb8a;
  --packer: #b565c9;
}
