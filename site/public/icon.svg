<svg xmlns="http://www.w3.org/2000/svg" viewBox="-20 -20 140 140">
  <rect x="-20" y="-20" width="140" height="140" rx="20" fill="#c8401f"/>
  <path d="M17 16H84M52 18V84M53 50H80M27 44V85M8 85H92" fill="none" stroke="#fffdf8" stroke-width="12" stroke-linecap="round"/>
</svg>
