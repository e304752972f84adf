// The lemmas behind the claims on deposits.
part of flow

proof fn same_sales(sales: [Sale], others: [Sale]) {
  require sales.all_distinct(sale => sale.buyer), others.all_distinct(sale => sale.buyer)
  require every sale in sales { others.has(sale) }, every sale in others { sales.has(sale) }
  claim is_permutation(sales, others)

  prove every sale: Sale { sales.count_of(sale) == others.count_of(sale) } by {
    is_there_once(sales, sale)
    is_there_once(others, sale)
  }
}

proof fn is_there_once(sales: [Sale], sale: Sale) {
  require sales.all_distinct(each => each.buyer)
  claim sales.count_of(sale) == Int(sales.has(sale))
}
