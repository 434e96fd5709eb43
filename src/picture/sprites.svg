<style>
  text { font-family: Helvetica, Arial, sans-serif }
  .bricks { fill: url(#bricks) }
  .tiles { fill: url(#tiles) }
</style>
<defs>
  <linearGradient id="sky" x2="0" y2="1">
    <stop stop-color="#9cc8e8"/><stop offset="1" stop-color="#f3efe2"/>
  </linearGradient>
  <pattern id="bricks" width="16" height="12" patternUnits="userSpaceOnUse">
    <path d="M0 .5h16M0 6.5h16M4 .5v6M12 6.5v6" stroke="#000" stroke-opacity=".09" fill="none"/>
  </pattern>
  <pattern id="tiles" width="16" height="18" patternUnits="userSpaceOnUse">
    <path d="M0 8.5h16M0 17.5h16M4 0v8M12 9v8" stroke="#000" stroke-opacity=".25" fill="none"/>
  </pattern>

  <path id="block" d="M0 0h64v72H0z" shape-rendering="crispEdges"/>
  <path id="stack" d="M14 16h36v56H14z"/>
  <path id="pitch" d="M0 0h64v72H0z" shape-rendering="crispEdges"/>
  <path id="left_hip" d="M40 0h24.5v72H-4z"/>
  <path id="right_hip" d="M-.5 0H24l44 72H-.5z"/>
  <path id="peak" d="M14 0h36l18 72H-4z"/>

  <!-- Each kind of section. The parts with no fill of their own are its woodwork. -->
  <g id="wall"/>
  <g id="window">
    <path d="M13 8h38v6H13z" fill="#000" opacity=".14"/>
    <path d="M16 14h32v42H16z" fill="#3c5a72"/>
    <path d="M16 44l26-30h6v6L17 56h-1z" fill="#fff" opacity=".17"/>
    <path d="M15 13h34v3H15zM15 34h34v2H15zM15 54h34v3H15zM15 13h3v44h-3zM31 13h2v44h-2zM46 13h3v44h-3z"/>
    <path d="M12 57h40v4H12z" fill="#ddd6c6"/>
  </g>
  <g id="door">
    <path d="M11 72V26a21 19 0 0 1 42 0v46z" fill="#cfc7b4"/>
    <path d="M16 25a16 14 0 0 1 32 0z" fill="#3c5a72"/>
    <path d="M16 28h32v41H16z"/>
    <path d="M21 33h9v13h-9zM34 33h9v13h-9zM21 52h9v13h-9zM34 52h9v13h-9z" fill="#000" opacity=".2"/>
    <circle cx="45" cy="49" r="1.8" fill="#e8c35a"/>
  </g>
  <g id="shop">
    <path d="M0 8h64v64H0z" shape-rendering="crispEdges"/>
    <path d="M5 24h54v36H5z" fill="#3c5a72"/>
    <path d="M12 60l26-36h12L24 60z" fill="#fff" opacity=".17"/>
    <path d="M0 14h64v14H0z"/>
    <path d="M0 21h64" stroke="#faf5e8" stroke-width="14" stroke-dasharray="8"/>
  </g>
  <path id="roof" d="M-3 68h70v4H-3z" fill="#3b3f45"/>
  <g id="chimney">
    <path d="M20 0h8l1 14H19zM36 0h8l1 14H35z" fill="#b9714a"/>
    <path d="M11 13h42v5H11z" fill="#8d877c"/>
  </g>

  <path id="damage0" d="M6 2l3 11-5 8 5 12-3 9M9 13l4 3" fill="none" stroke="#2b231e" opacity=".6"/>
  <path id="damage1" d="M52 0h10v30q-2 7-4 0v14q-3 8-6 0z" fill="#2f3a22" opacity=".25"/>
  <path id="damage2" d="M2 52l8-4 2 12 9 6-5 5-13-2z" fill="#cdbda2" opacity=".3"/>

  <path id="cloud" d="M0 0a16 16 0 0 1 14-24 24 24 0 0 1 44-8 19 19 0 0 1 30 10 12 12 0 0 1 4 22z"
    fill="#fff" opacity=".75"/>
  <g id="street">
    <path d="M0 0h1200v610H0z" fill="url(#sky)"/>
    <path d="M0 610V450h50v-30h70v70h60V400l45-34 45 34v70h90v-60h110v90h120V380h80v70h100v-40h110v60h60v-40l40-36 40 36v50h50V370l14-50 14 50v90h102v150z"
      fill="#8fa5b8" opacity=".25"/>
    <path d="M38 610V520h9v90z" fill="#6d5642"/>
    <g fill="#7da26b"><circle cx="42" cy="490" r="34"/><circle cx="20" cy="520" r="26"/><circle cx="64" cy="520" r="24"/></g>
    <path d="M0 610h1200v26H0z" fill="#cbc6bb"/>
    <path d="M0 636h1200v5H0z" fill="#a09b91"/>
    <path d="M0 641h1200v19H0z" fill="#565b63"/>
  </g>
</defs>
