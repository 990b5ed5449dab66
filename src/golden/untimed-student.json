{"phone":"+254712345678","lesson":"Quiz","attempts":[{"deck":{"title":"Quiz","limit":160,"sections":[{"screens":[{"heading":"Welcome","rows":[{"line":"Quiz"},{"choice":{"number":1,"text":"Start"}}],"navigation":{"has_more":false,"has_back":false,"takes_text":false}}]},{"exercise":"sum","screens":[{"heading":"Q1/2","rows":[{"line":"What is 1+2?"},{"choice":{"number":1,"text":"12"}},{"choice":{"number":2,"text":"3"}}],"navigation":{"has_more":false,"has_back":true,"takes_text":false}}]},{"exercise":"product","screens":[{"heading":"Q2/2","rows":[{"line":"Multiply a by b."}],"navigation":{"has_more":false,"has_back":true,"takes_text":true}}]},{"screens":[{"heading":"Done","rows":[{"choice":{"number":1,"text":"Finish"}}],"navigation":{"has_more":false,"has_back":true,"takes_text":false}}]}]},"latest_request":"1*2","exit_pages":[0,0],"page":0,"was_reply_invalid":false,"history":[{"event":"answered","exercise":"sum","choice":2,"text":"3"}]}],"visits":[{"id":"a","attempt":0,"is_closed":false}]}