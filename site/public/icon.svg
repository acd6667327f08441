<svg xmlns="http://www.w3.org/2000/svg" viewBox="0 0 32 32">
  <rect width="32" height="32" rx="7" fill="#23408e"/>
  <path d="M5 26V15h7V7h7v11h8v8z" fill="#fff"/>
  <path d="M5 26v-5h3.5V12H23v10h4v4z" fill="#f5b335" opacity=".85"/>
</svg>
