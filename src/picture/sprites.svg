<style>
  text { font-family: Helvetica, Arial, sans-serif }
  .bricks { fill: url(#bricks) }
  .tiles { fill: url(#tiles) }
  .poles { fill: url(#poles) }
</style>
<defs>
  <linearGradient id="sky" x2="0" y2="1">
    <stop stop-color="#9cc8e8"/><stop offset="1" stop-color="#f3efe2"/>
  </linearGradient>
  <pattern id="bricks" width="16" height="12" patternUnits="userSpaceOnUse">
    <path d="M0 .5h16M0 6.5h16M4 .5v6M12 6.5v6" stroke="#000" stroke-opacity=".09" fill="none"/>
  </pattern>
  <pattern id="tiles" width="16" height="18" patternUnits="userSpaceOnUse">
    <path d="M0 8.5h16M0 17.5h16M4 0v8M12 9v8" stroke="#000" stroke-opacity=".25" fill="none"/>
  </pattern>
  <pattern id="poles" width="10" height="10" patternUnits="userSpaceOnUse">
    <circle cx="5" cy="5" r="4.7" fill="#dfe6ec" stroke="#55636f" stroke-width=".6"/>
    <circle cx="5" cy="5" r="2.7" fill="#39444e"/>
  </pattern>

  <path id="block" d="M0 0h64v72H0z" shape-rendering="crispEdges"/>
  <path id="stack" d="M14 16h36v56H14z"/>
  <path id="pitch" d="M0 0h64v72H0z" shape-rendering="crispEdges"/>
  <path id="left_hip" d="M40 0h24.5v72H-4z"/>
  <path id="right_hip" d="M-.5 0H24l44 72H-.5z"/>
  <path id="peak" d="M14 0h36l18 72H-4z"/>

  <!-- Each kind of section. The parts with no fill of their own are its woodwork. -->
  <g id="wall"/>
  <g id="window">
    <path d="M13 8h38v6H13z" fill="#000" opacity=".14"/>
    <path d="M16 14h32v42H16z" fill="#3c5a72"/>
    <path d="M16 44l26-30h6v6L17 56h-1z" fill="#fff" opacity=".17"/>
    <path d="M15 13h34v3H15zM15 34h34v2H15zM15 54h34v3H15zM15 13h3v44h-3zM31 13h2v44h-2zM46 13h3v44h-3z"/>
    <path d="M12 57h40v4H12z" fill="#ddd6c6"/>
  </g>
  <g id="door">
    <path d="M11 72V26a21 19 0 0 1 42 0v46z" fill="#cfc7b4"/>
    <path d="M16 25a16 14 0 0 1 32 0z" fill="#3c5a72"/>
    <path d="M16 28h32v41H16z"/>
    <path d="M21 33h9v13h-9zM34 33h9v13h-9zM21 52h9v13h-9zM34 52h9v13h-9z" fill="#000" opacity=".2"/>
    <circle cx="45" cy="49" r="1.8" fill="#e8c35a"/>
  </g>
  <g id="shop">
    <path d="M0 8h64v64H0z" shape-rendering="crispEdges"/>
    <path d="M5 24h54v36H5z" fill="#3c5a72"/>
    <path d="M12 60l26-36h12L24 60z" fill="#fff" opacity=".17"/>
    <path d="M0 14h64v14H0z"/>
    <path d="M0 21h64" stroke="#faf5e8" stroke-width="14" stroke-dasharray="8"/>
  </g>
  <path id="roof" d="M-3 68h70v4H-3z" fill="#3b3f45"/>
  <g id="chimney">
    <path d="M20 0h8l1 14H19zM36 0h8l1 14H35z" fill="#b9714a"/>
    <path d="M11 13h42v5H11z" fill="#8d877c"/>
  </g>

  <path id="damage0" d="M6 2l3 11-5 8 5 12-3 9M9 13l4 3" fill="none" stroke="#2b231e" opacity=".6"/>
  <path id="damage1" d="M52 0h10v30q-2 7-4 0v14q-3 8-6 0z" fill="#2f3a22" opacity=".25"/>
  <path id="damage2" d="M2 52l8-4 2 12 9 6-5 5-13-2z" fill="#cdbda2" opacity=".3"/>

  <!-- Each pole has a dark edge, so that it shows against both the wall and the sky. -->
  <path id="frame" d="M0-4v76M64-4v76M-4 44h72M-4 67h72"/>
  <g id="bay">
    <path d="M0 0h64v72H0z" fill="#bfe3d6" opacity=".2"/>
    <use href="#frame" stroke="#39444e" stroke-width="4"/>
    <use href="#frame" stroke="#dfe6ec" stroke-width="2.2"/>
    <path d="M2 61h60v4.5H2z" fill="#e0ac5f" stroke="#7c5a26" stroke-width=".7"/>
    <path d="M-3 41h6v6h-6zM61 41h6v6h-6zM-3 64h6v6h-6zM61 64h6v6h-6z" fill="#39444e"/>
  </g>
  <g id="brace_up">
    <path d="M0 67L64 0" stroke="#39444e" stroke-width="2.8"/>
    <path d="M0 67L64 0" stroke="#c3cdd6" stroke-width="1.5"/>
  </g>
  <use id="brace_down" href="#brace_up" transform="matrix(-1 0 0 1 64 0)"/>
  <path id="base_plates" d="M-7 70h14v4H-7zM57 70h14v4H57z" fill="#f2c230"/>
  <path id="raised" d="M0 0h64v72H0z" fill="#ffd84d" opacity=".3"/>
  <path id="struck" d="M3 3h58v66H3z" fill="#fff" fill-opacity=".18" stroke="#66737f" stroke-dasharray="4 4"/>

  <!-- People stand on the origin, and their tops take the fill that they're given. -->
  <g id="person">
    <path d="M-4 0l2-16h4L5 0" fill="none" stroke="#27364a" stroke-width="4.5"/>
    <rect x="-6.5" y="-32" width="13" height="18" rx="3.5" stroke="#fff" stroke-width=".8"/>
    <circle cy="-37" r="5" fill="#d9a47c"/>
  </g>
  <g id="builder">
    <use href="#person"/>
    <path d="M-6-21H6" stroke="#fff" stroke-width="2.2"/>
    <path d="M-6-38a6 6.5 0 0 1 12 0h3v1.6H-6z" fill="#ffd21f"/>
  </g>
  <g id="worker" transform="translate(28 61)">
    <path d="M5-28l9-3 3-8" fill="none" stroke="#d9a47c" stroke-width="3.2" stroke-linecap="round"/>
    <path d="M14-41l5-9 4 10z" fill="#eef2f5" stroke="#39444e" stroke-width=".7"/>
    <use href="#builder"/>
    <path d="M-20-9h10l-1.5 9h-7z" stroke="#fff" stroke-width=".8"/>
  </g>
  <g id="carrying_back" fill="#ff8a1f">
    <use href="#builder" x="-26"/><use href="#builder" x="26"/>
    <path d="M-50-32H50v3H-50z" fill="#dfe6ec" stroke="#39444e"/>
  </g>
  <use id="carrying_out" href="#carrying_back" transform="scale(-1 1)"/>
  <g id="neighbor">
    <use href="#person" fill="#a23b57"/>
    <path d="M-6-33q-2-12 7-10 4 1 4 4l-6 1z" fill="#4a3426"/>
    <path d="M5-22q14 11 32 8" fill="none" stroke="#27364a"/>
    <path d="M24 0v-9h13V0M24-9l-5-6M25-7h12l2-8 5 1" fill="none" stroke="#5b3d22" stroke-width="3.5"
      stroke-linecap="round" stroke-linejoin="round"/>
  </g>

  <path id="cloud" d="M0 0a16 16 0 0 1 14-24 24 24 0 0 1 44-8 19 19 0 0 1 30 10 12 12 0 0 1 4 22z"
    fill="#fff" opacity=".75"/>
  <g id="street">
    <path d="M0 0h1200v610H0z" fill="url(#sky)"/>
    <path d="M0 610V450h50v-30h70v70h60V400l45-34 45 34v70h90v-60h110v90h120V380h80v70h100v-40h110v60h60v-40l40-36 40 36v50h50V370l14-50 14 50v90h102v150z"
      fill="#8fa5b8" opacity=".25"/>
    <path d="M38 610V520h9v90z" fill="#6d5642"/>
    <g fill="#7da26b"><circle cx="42" cy="490" r="34"/><circle cx="20" cy="520" r="26"/><circle cx="64" cy="520" r="24"/></g>
    <path d="M982 610V420h6v180h164V420h6v190z" fill="#7c5a36"/>
    <rect x="974" y="348" width="192" height="76" rx="5" fill="#fbf7ea" stroke="#7c5a36" stroke-width="3"/>
    <text x="1070" y="369" font-size="12" letter-spacing="3" text-anchor="middle">POLES</text>
    <path d="M0 610h1200v26H0z" fill="#cbc6bb"/>
    <path d="M0 636h1200v5H0z" fill="#a09b91"/>
    <path d="M0 641h1200v19H0z" fill="#565b63"/>
  </g>
</defs>
