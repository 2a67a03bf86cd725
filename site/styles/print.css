/* On paper, the exhibit is a line drawing to color in. */
@media print {
  :root {
    --paper: white;
    --plaque: white;
    --lit-wall: white;
    --dim-wall: white;
    --floor: white;
    --bone: white;
    --far-bone: #ddd;
    --brass: black;
    --chalk: black;
    --balance: #0a8f74;
    --flesh: #f3d3c4;
  }

  .museum > header, .controls, .tools, .gallery, .stage .zoomable-buttons, .arch { display: none; }
  .help { display: none; }
  .workshop { display: block; }

  /* This keeps the see-saw on the same sheet as the beast. */
  .museum { padding-block: 0; }
  .see-saw { padding-block: 0.5rem; font-size: 0.75rem; }
  .see-saw ul { gap: 0.1rem; }

  /* The whole picture is printed, whatever the zoom, which is set on the element itself. */
  .stage .zoomable-picture {
    scale: none !important;
    translate: none !important;
    transition: none !important;
  }

  /* Every part takes the plain color of its side, whatever shade it has on the screen. */
  .bones :not(.far, .holes, .grooves) { fill: inherit; --far-bone: inherit; }

  .balance circle { fill: white; }
}
