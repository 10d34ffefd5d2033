import ./catalog { order_book }
import ./scene { Scene }

view Page() {
  order = order_book[10].order

  <main style.width="40rem"><Scene order={order} bench={order.opening_bench()}/></main>
}
