import ./stage { Stage }

view Page() {
  <main class="dark">
    <header><h1><small>"The last of "</small>"the wrap"</h1></header>
    <div class="floor">
      <div class="bay"><Stage/></div>
    </div>
  </main>
}
