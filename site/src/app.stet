import ./stage { Stage }

view Page() {
  <main class="light">
    <header><h1>"Four Hungry Beaks"</h1></header>
    <div class="stage"><Stage/></div>
  </main>
}
