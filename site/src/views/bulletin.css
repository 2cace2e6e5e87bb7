p { margin: 0; line-height: 1.4 }
.outlook { padding: 10px 14px; font-size: 0.8rem }
