/* On paper, the exhibit is a line drawing to color in. */
@media print {
  :root {
    --paper: white;
    --plaque: white;
    --lit-wall: white;
    --dim-wall: white;
    --floor: white;
    --bone: white;
    --far-bone: #ddd;
    --brass: black;
    --chalk: black;
    --balance: #0a8f74;
    --flesh: #f3d3c4;
  }

  .museum > header, .controls, .tools, .gallery, .stage .zoomable-buttons, .arch { display: none; }
  .help { display: none; }
  .workshop { display: block; }
  .balance circle { fill: white; }
}
