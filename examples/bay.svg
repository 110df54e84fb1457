<svg xmlns="http://www.w3.org/2000/svg" width="150mm" height="100mm" viewBox="0 0 150 100">
  <title>Parking bay 8</title>
  <g fill-rule="evenodd">
    <path id="P" d="M20 85V15H45a22 22 0 0 1 0 44H33V85Z
                    M33 26V48H44a11 11 0 0 0 0-22Z"/>
    <path id="8" transform="translate(105 15)"
          d="M0 0C24 0 28 25 13 33C32 41 28 70 0 70S-32 41-13 33C-28 25-24 0 0 0Z
             M-9 19a9 9 0 0 1 18 0 9 9 0 0 1-18 0Z
             M-11 49a11 11 0 0 1 22 0 11 11 0 0 1-22 0Z"/>
  </g>
  <rect id="stem" x="17" y="12" width="16" height="76" rx="2" fill="red" opacity="0.4"/>
</svg>
