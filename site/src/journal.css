ol { margin: 0; padding: 0; list-style: none }
li { margin: 0; padding: 0.55rem 0; border-top: 1px solid #e6d3a8 }
p { margin: 0; font-size: 0.88rem; line-height: 1.4 }
