article { margin: 0.6rem 0 0; padding-top: 0.6rem; border-top: 1px solid #e6d3a8 }
article p { margin: 0; font-size: 0.88rem; line-height: 1.4 }
