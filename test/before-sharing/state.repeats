¡ÄÇ!ø¿é >…pInµ£=ËmJ(h9¢âß&XmÏê;