p { margin: 0; font-size: 0.88rem; line-height: 1.4 }
