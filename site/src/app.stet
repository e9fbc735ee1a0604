import ./plan/plan { Plan }

view Page() {
  <div class="app">
    <header class="top-bar">
      <svg class="logo" viewBox="0 0 40 24" aria-hidden="true">
        <rect x="2" y="2" width="36" height="20" rx="10"/>
        <rect x="7" y="7" width="26" height="10" rx="5"/>
      </svg>
      <h1>"Running Track Layout"</h1>
    </header>
    <main><Plan/></main>
  </div>
}
