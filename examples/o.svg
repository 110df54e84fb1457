<svg xmlns="http://www.w3.org/2000/svg" width="40mm" height="50mm" viewBox="0 0 40 50">
  <path id="O" fill-rule="evenodd" d="M10 10H30V40H10Z M13 16H25V34H13Z"/>
  <rect width="13" height="50" fill="red" opacity="0.4"/>
</svg>
