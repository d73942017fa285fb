import ./views/budget_tree { BudgetTree }

view Page() {
  <main class="page">
    <h1>"Sharing Out the Nanometers"</h1>
    <div class="sheet"><BudgetTree/></div>
  </main>
}
