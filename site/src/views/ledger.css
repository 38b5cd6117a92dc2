.books { display: grid; grid-template-columns: minmax(0, 1fr); gap: 16px; padding: 18px; --background: white }
