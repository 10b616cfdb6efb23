<svg xmlns="http://www.w3.org/2000/svg" viewBox="0 0 32 32">
  <path d="M16 10 9.5 21.5h13z" fill="#a8ecff" stroke="#a8ecff" stroke-width="17" stroke-linejoin="round"/>
  <circle cx="16" cy="10" r="6.5" fill="#2f7fc1"/>
  <circle cx="9.5" cy="21.5" r="6.5" fill="#dd7433"/>
  <circle cx="22.5" cy="21.5" r="6.5" fill="#35977c"/>
</svg>
