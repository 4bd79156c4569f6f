.account-name { display: inline-grid; grid-template-columns: minmax(0, auto) auto; justify-content: start; max-width: 100%; white-space: pre }
